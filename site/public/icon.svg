<svg xmlns="http://www.w3.org/2000/svg" viewBox="0 0 32 32">
  <rect width="32" height="32" rx="6" fill="#fdf8ec"/>
  <path d="M5 0Q11 14 4 32H9Q16 14 10 0ZM15 0Q21 14 14 32H19Q22 22 22 16Q25 22 24 32H28Q30 18 24 10L28 0H24L21 7L20 0Z" fill="#221c1a"/>
</svg>
