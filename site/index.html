<!doctype html>
<html lang="en">
<head>
  <meta charset="utf-8">
  <meta name="viewport" content="width=device-width, initial-scale=1">
  <title>Seven Biggest Slices</title>
  <meta name="description" content="Cut one cake for seven jealous circus children, and send them all away certain they won.">
  %SCRIPTS%
  %STYLES%
</head>
<body></body>
</html>
