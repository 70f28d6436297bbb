<!doctype html>
<html lang="en">
<head>
  <meta charset="utf-8">
  <meta name="viewport" content="width=device-width, initial-scale=1">
  <title>One Answer per Box</title>
  <meta name="description" content="Run a chocolate factory whose decisions arrive too fast. Pack the requests into boxes, and stamp one yes or no on each.">
  <link rel="icon" href="/icon.svg">
  %SCRIPTS%
  %STYLES%
</head>
<body></body>
</html>
