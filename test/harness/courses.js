// The dinner's timetable at Steady, in milliseconds.
const bar = tempo => 4 * 60000 / tempo;

// Each is what the bell is rung for, with the tempo of the course that it's rung in.
const courses = [["fish", 92], ["roast", 104], ["cheese", 116], ["dessert", 132], ["road home", 80]];
const coursesLength = courses.reduce((time, [, tempo]) => time + bar(tempo), 0);

// This begins on a bar line, and gives each course one bar.
async function ringUntilFarewell() {
  for (const [next, tempo] of courses) {
    await click(`Ring for the ${next}`);
    await pass(bar(tempo));
  }
}
