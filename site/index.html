<!doctype html>
<html lang="en">
<head>
  <meta charset="utf-8">
  <meta name="viewport" content="width=device-width, initial-scale=1">
  <title>Flattening the Globe</title>
  <meta name="description" content="Draw an island and slide it across six world maps at once, to see what each does to area, shape and shortest routes.">
  %SCRIPTS%
  %STYLES%
</head>
<body></body>
</html>
