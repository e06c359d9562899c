<svg xmlns="http://www.w3.org/2000/svg" viewBox="-64 -64 128 128">
  <path d="M0-38-36-23-52 7-28 39H28L52 7 36-23Z" fill="#2a0a20" stroke="#7865ab" stroke-width="18" stroke-linejoin="round"/>
  <path d="M0-22 28 3 0 26-28 3Z" fill="#8ff0ff"/>
</svg>
