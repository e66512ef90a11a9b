<!doctype html>
<html lang="en">
<head>
  <meta charset="utf-8">
  <meta name="viewport" content="width=device-width, initial-scale=1">
  <meta name="description" content="Work out who counts as your household, and apply to a made-up food assistance program.">
  <link rel="icon" href="/icon.svg">
  <title>Common Table</title>
  %SCRIPTS%
  %STYLES%
</head>
<body></body>
</html>
