.spelling { height: auto; font-size: 1.6rem; text-decoration: none; }
.spelling:hover { text-decoration: underline; }

@media screen {
  .words { max-height: 65vh; }
}
