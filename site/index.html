<!doctype html>
<html lang="en">
<head>
  <meta charset="utf-8">
  <meta name="viewport" content="width=device-width, initial-scale=1">
  <title>Wraparound Joint Templates</title>
  <meta name="description" content="Design a pegged mortise and tenon for real timbers, and print full-size paper wraps to mark it out.">
  %SCRIPTS%
  %STYLES%
</head>
<body></body>
</html>
