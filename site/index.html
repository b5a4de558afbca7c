<!doctype html>
<html lang="en">
<head>
  <meta charset="utf-8">
  <meta name="viewport" content="width=device-width, initial-scale=1">
  <title>Unroll the Wax Prints</title>
  <meta name="description" content="Bowl bolts of wax print across a market floor in Lomé, and show each customer enough of her favorite.">
  <link rel="icon" href="/icon.svg">
  %SCRIPTS%
  %STYLES%
</head>
<body></body>
</html>
