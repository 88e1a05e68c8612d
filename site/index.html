<!doctype html>
<html lang="en">
<head>
  <meta charset="utf-8">
  <meta name="viewport" content="width=device-width, initial-scale=1">
  <title>The Great Zucchini Exchange</title>
  <meta name="description" content="A puzzle for each day of August. Draw loops of garden gifts, or it's zucchini for everyone.">
  <link rel="icon" href="/icon.svg">
  %SCRIPTS%
  %STYLES%
</head>
<body></body>
</html>
