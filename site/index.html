<!doctype html>
<html lang="en">
<head>
  <meta charset="utf-8">
  <meta name="viewport" content="width=device-width, initial-scale=1">
  <title>Does My Line Scan</title>
  <meta name="description" content="Type a line of Urdu verse in Roman letters. The page asks how you say its doubtful syllables, names its meter and shows where it stumbles.">
  <link rel="icon" href="/icon.svg">
  %SCRIPTS%
  %STYLES%
</head>
<body></body>
</html>
