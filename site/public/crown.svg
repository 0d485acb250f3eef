<svg xmlns="http://www.w3.org/2000/svg" viewBox="0 0 32 32"><rect width="32" height="32" rx="6" fill="#a8322d"/><path d="M8 24 5 9l7 6 4-9 4 9 7-6-3 15Z" fill="#e9b949"/></svg>
