<!doctype html>
<html lang="en">
<head>
  <meta charset="utf-8">
  <meta name="viewport" content="width=device-width, initial-scale=1">
  <meta name="description" content="Overlap zebras until their stripes run together and a lion can no longer count them.">
  <link rel="icon" href="/icon.svg">
  <title>How Many Zebras</title>
  %SCRIPTS%
  %STYLES%
</head>
<body></body>
</html>
