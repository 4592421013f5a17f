<!doctype html>
<html lang="en">
<head>
  <meta charset="utf-8">
  <meta name="viewport" content="width=device-width, initial-scale=1">
  <title>The Vowels Walk Out</title>
  <meta name="description" content="Call a vowel out on strike, watch the pickets take its places, and put a street of shop signs right.">
  <link rel="icon" href="./icon.svg">
  %SCRIPTS%
  %STYLES%
</head>
<body></body>
</html>
