<svg xmlns="http://www.w3.org/2000/svg" viewBox="0 0 32 32">
  <rect width="32" height="32" rx="6" fill="#10343a"/>
  <path d="M5 5h6v6H5zM13 5h6v6h-6zM5 13h6v6H5z" fill="#4cc3cc"/>
  <path d="M21 5h6v6h-6zM13 13h6v6h-6zM5 21h6v6H5z" fill="#e5a94d"/>
</svg>
