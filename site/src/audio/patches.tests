import ../rules/notes { Key, Note }

expect hertz(69) == 440.0 and hertz(57) == 220.0

fn own_voice(guest: Guest, key: Int) -> Patch {
  pitch = Note { key: Key(key), first_singer: guest }.pitch()
  patch_for(Sound { instrument: :voice(guest, guest), pitch })
}

test "every note of a voice is equally strong, has breath in it, and speaks at once" {
  patch = own_voice(each(Guest.all), each(0..9))
  expect (patch.harmonics.sum(strength => strength * strength) - 1.0).abs() < 0.000001
  expect patch.breath > 0.5 and patch.attack <= 0.03
}

test "no two guests have the same vowel or the same vibrato" {
  a = each(Guest.all)
  b = each(Guest.all)
  expect a == b or (throat(a).vowel != throat(b).vowel and throat(a).vibrato != throat(b).vibrato)
}

test "on another neck a voice keeps its own throat, and takes the body's lungs and place" {
  singer = each(Guest.all)
  body = each(Guest.all)
  pitch = Note { key: 4, first_singer: singer }.pitch()
  visiting = patch_for(Sound { instrument: :voice(singer, body), pitch })
  Patch { attack, release, scoop, opening, pan, .. } = own_voice(body, 4)
  expect visiting == Patch { ..own_voice(singer, 4), attack, release, scoop, opening, pan }
}
