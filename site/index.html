<!doctype html>
<html lang="en" class="dark">
<head>
  <meta charset="utf-8">
  <meta name="viewport" content="width=device-width, initial-scale=1">
  <meta name="description" content="Grow a colony on a moon of Uranus, where each pole gets decades of sunshine and then decades of night.">
  <title>Forty Years of Daylight</title>
  %SCRIPTS%
  %STYLES%
</head>
<body></body>
</html>
