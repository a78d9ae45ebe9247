<!doctype html>
<html lang="en">
<head>
  <meta charset="utf-8">
  <meta name="viewport" content="width=device-width, initial-scale=1">
  <title>Upgrades That Lose a Fix</title>
  <meta name="description" content="A release dashboard that finds the customers whose next upgrade would bring back a bug that they had already escaped.">
  %SCRIPTS%
  %STYLES%
</head>
<body></body>
</html>
