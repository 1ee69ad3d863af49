<!doctype html>
<html lang="en">
<head>
  <meta charset="utf-8">
  <meta name="viewport" content="width=device-width, initial-scale=1">
  <meta name="description" content="Packs virtual machines onto fewer hosts, in an order that never overloads one.">
  <title>Server Consolidation Planner</title>
  %SCRIPTS%
  %STYLES%
</head>
<body></body>
</html>
