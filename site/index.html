<!doctype html>
<html lang="en" class="dark">
<head>
  <meta charset="utf-8">
  <meta name="viewport" content="width=device-width, initial-scale=1">
  <title>The Singing Shower Pipes</title>
  <meta name="description" content="Play the taps of a dreadful old bathroom, where half-open valves whistle and slammed ones knock.">
  <link rel="icon" href="/icon.svg">
  %SCRIPTS%
  %STYLES%
</head>
<body></body>
</html>
