<svg xmlns="http://www.w3.org/2000/svg" viewBox="4 -4 92 92">
  <path fill="#c24634" d="M24 84 Q6 58 26 34 Q28 46 36 48 Q32 20 54 0 Q52 26 68 38 Q74 32 74 24 Q98 58 76 84Z"/>
  <path fill="#f08130" d="M32 84 Q20 64 36 50 L42 60 Q40 38 54 24 Q56 46 68 54 Q82 68 68 84Z"/>
  <path fill="#f2c14e" d="M42 84 Q32 70 52 50 Q70 72 58 84Z"/>
</svg>
