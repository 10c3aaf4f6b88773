<!doctype html>
<html lang="en">
<head>
  <meta charset="utf-8">
  <meta name="viewport" content="width=device-width, initial-scale=1">
  <title>Room in the Flock</title>
  <meta name="description" content="Time each swan's long run across the lake, so that it lifts off into a gap in the circling flock.">
  <meta name="theme-color" content="#1f2f5e">
  <link rel="icon" href="/icon.svg" type="image/svg+xml">
  %SCRIPTS%
  %STYLES%
</head>
<body></body>
</html>
