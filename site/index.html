<!doctype html>
<html lang="en">
<head>
  <meta charset="utf-8">
  <meta name="viewport" content="width=device-width, initial-scale=1">
  <meta name="description" content="Find a knitting mistake on the chart, and undo as little as you can to mend it.">
  <title>Stitch Rescue</title>
  %SCRIPTS%
  %STYLES%
</head>
<body></body>
</html>
