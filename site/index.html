<!doctype html>
<html lang="en">
<head>
  <meta charset="utf-8">
  <meta name="viewport" content="width=device-width, initial-scale=1">
  <title>Admissions Key · Linden School</title>
  <meta name="description" content="Find each child’s enrollment desk, one question at a time, with delicate questions kept quiet.">
  %SCRIPTS%
  %STYLES%
</head>
<body></body>
</html>
