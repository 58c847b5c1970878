<!doctype html>
<html lang="en">
<head>
  <meta charset="utf-8">
  <meta name="viewport" content="width=device-width, initial-scale=1">
  <title>What the Cords Carry</title>
  <meta name="description" content="An Inca relay runner pictures in the clouds the places whose knotted cords go through his hands.">
  %SCRIPTS%
  %STYLES%
</head>
<body></body>
</html>
