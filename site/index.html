<!doctype html>
<html lang="en">
<head>
  <meta charset="utf-8">
  <meta name="viewport" content="width=device-width, initial-scale=1">
  <meta name="description" content="Inspect, thread and transfer a simulated reel of interviews without losing a word.">
  <title>Playing an Old Tape Reel</title>
  %SCRIPTS%
  %STYLES%
</head>
<body></body>
</html>
