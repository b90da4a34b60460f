<!doctype html>
<html lang="en">
<head>
  <meta charset="utf-8">
  <meta name="viewport" content="width=device-width, initial-scale=1">
  <title>The Shark’s Cabinet</title>
  <meta name="description" content="A political comedy. You are the shark king, your ministers are your teeth, and the row behind is watching.">
  <link rel="icon" href="/tooth.svg">
  %SCRIPTS%
  %STYLES%
</head>
<body></body>
</html>
