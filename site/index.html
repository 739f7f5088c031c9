<!doctype html>
<html lang="en">
<head>
  <meta charset="utf-8">
  <meta name="viewport" content="width=device-width, initial-scale=1">
  <title>Volcano Relay Tree</title>
  <meta name="description" content="Plan a volcano observatory’s radio network, and see which flanks go unwatched when a link fails.">
  %SCRIPTS%
  %STYLES%
</head>
<body></body>
</html>
