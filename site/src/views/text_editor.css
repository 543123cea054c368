form {
  --code-min-height: 12rem;
  --code-max-height: 50dvh;
}
