<!doctype html>
<html lang="en">
<head>
  <meta charset="utf-8">
  <meta name="viewport" content="width=device-width, initial-scale=1">
  <title>The Parrot Rings Twice</title>
  <meta name="description" content="A game of false alarms. Play the parrot or the housekeeper, and watch the match again as a farce.">
  <link rel="icon" href="favicon.svg">
  %SCRIPTS%
  %STYLES%
</head>
<body></body>
</html>
