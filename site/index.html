<!doctype html>
<html lang="en">
<head>
  <meta charset="utf-8">
  <meta name="viewport" content="width=device-width, initial-scale=1">
  <title>Who Has My Tune</title>
  <meta name="description" content="A dinner table instrument where heads remember your notes, bodies remember your rhythms, and every course trades them around.">
  %SCRIPTS%
  %STYLES%
</head>
<body></body>
</html>
