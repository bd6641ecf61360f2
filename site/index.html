<!doctype html>
<html lang="en">
<head>
  <meta charset="utf-8">
  <meta name="viewport" content="width=device-width, initial-scale=1">
  <meta name="description" content="A timed practice procedure for rebalancing a grid after a generator trips.">
  <title>Lost Generator Recovery Drill</title>
  %SCRIPTS%
  %STYLES%
</head>
<body></body>
</html>
