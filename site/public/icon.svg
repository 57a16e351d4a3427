<svg xmlns="http://www.w3.org/2000/svg" viewBox="0 0 32 32">
  <circle cx="21" cy="20" r="10" fill="#3f7d58"/>
  <circle cx="21" cy="20" r="5.5" fill="none" stroke="#fff" stroke-width="1.5"/>
  <circle cx="12" cy="13" r="11" fill="#c8442c"/>
  <circle cx="12" cy="13" r="6.5" fill="none" stroke="#fff" stroke-width="1.5"/>
</svg>
