<!doctype html>
<html lang="en">
<head>
  <meta charset="utf-8">
  <meta name="viewport" content="width=device-width, initial-scale=1">
  <meta name="description" content="Which years of a journal can be read where, and what a cancellation would really lose.">
  <title>Journal Coverage Register</title>
  %SCRIPTS%
  %STYLES%
</head>
<body></body>
</html>
