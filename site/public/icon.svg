<svg xmlns="http://www.w3.org/2000/svg" viewBox="0 0 32 32"><rect width="32" height="32" rx="7" fill="#14668f"/><path d="M16 6c4 5 7 8.5 7 12.5a7 7 0 0 1-14 0C9 14.5 12 11 16 6z" fill="#fff"/></svg>
