<!doctype html>
<html lang="en">
<head>
  <meta charset="utf-8">
  <meta name="viewport" content="width=device-width, initial-scale=1">
  <title>Seven Pedal Harp</title>
  <meta name="description" content="Sweep a concert harp, and find the pedals that turn a whole glissando into one chord.">
  %SCRIPTS%
  %STYLES%
</head>
<body></body>
</html>
