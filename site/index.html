<!doctype html>
<html lang="en">
<head>
  <meta charset="utf-8">
  <meta name="viewport" content="width=device-width, initial-scale=1">
  <meta name="description" content="Split the seams of a faceted dragon so that its skin unrolls flat, then print it as a paper model.">
  <link rel="icon" href="/icon.svg">
  <title>Shed in One Piece</title>
  %SCRIPTS%
  %STYLES%
</head>
<body></body>
</html>
