<svg xmlns="http://www.w3.org/2000/svg" viewBox="0 0 32 32"><rect width="32" height="32" rx="6" fill="#d01c6b"/><path d="M3 16Q16 3 29 16Q16 29 3 16Z" fill="#fff4dc"/><circle cx="16" cy="16" r="5.5" fill="#0d7f86"/></svg>
