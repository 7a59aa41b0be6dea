<!doctype html>
<html lang="en">
<head>
  <meta charset="utf-8">
  <meta name="viewport" content="width=device-width, initial-scale=1">
  <title>Handlebar Route Notes</title>
  <meta name="description" content="Match borrowed route notes to your odometer, and see where the next water and shelter are.">
  <link rel="icon" href="icon.png">
  %SCRIPTS%
  %STYLES%
</head>
<body></body>
</html>
