<svg xmlns="http://www.w3.org/2000/svg" viewBox="0 0 16 16">
  <path fill="#2f5d8c" d="M1 7h4v8H1zM6 7h4v8H6zM11 7h4v8h-4z"/>
  <path fill="#d9593d" d="M6 1h4v5H6z"/>
</svg>
