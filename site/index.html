<!doctype html>
<html lang="en">
<head>
  <meta charset="utf-8">
  <meta name="viewport" content="width=device-width, initial-scale=1">
  <title>Let the Toast Fall</title>
  <meta name="description" content="Protect a household from dire prophecies by arranging trivial events that satisfy every word.">
  <link rel="icon" href="/toast.svg">
  %SCRIPTS%
  %STYLES%
</head>
<body></body>
</html>
