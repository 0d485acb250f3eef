<!doctype html>
<html lang="en">
<head>
  <meta charset="utf-8">
  <meta name="viewport" content="width=device-width, initial-scale=1">
  <title>The Youngest Always Wins</title>
  <meta name="description" content="A paper theater puzzle. Play the two elder siblings, and fail so well that the youngest can’t help winning.">
  <link rel="icon" href="/crown.svg">
  %SCRIPTS%
  %STYLES%
</head>
<body></body>
</html>
