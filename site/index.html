<!doctype html>
<html lang="en">
<head>
  <meta charset="utf-8">
  <meta name="viewport" content="width=device-width, initial-scale=1">
  <title>Cash or Phone Balance</title>
  <meta name="description" content="Divide a mobile money agent’s capital between banknotes and electronic balance, and see when a refill trip pays.">
  <link rel="icon" href="/icon.svg">
  %SCRIPTS%
  %STYLES%
</head>
<body></body>
</html>
