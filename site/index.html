<!doctype html>
<html lang="en">
<head>
  <meta charset="utf-8">
  <meta name="viewport" content="width=device-width, initial-scale=1">
  <title>The Clothesline of Outfits</title>
  <meta name="description" content="Hang your diary of outfits on a clothesline, turn up the wind, and find the few clothes that cover most of your days.">
  <link rel="icon" href="/icon.svg">
  %SCRIPTS%
  %STYLES%
</head>
<body></body>
</html>
