<svg xmlns="http://www.w3.org/2000/svg" viewBox="0 0 32 32"><path fill="#4c9150" d="M16 19C7 19 4 13 4 6c7 0 11 3 12 8 1-8 5-12 12-12 0 9-3 17-12 17Z"/><path fill="#cc7449" d="M7 18h18v4h-1l-2 9H10l-2-9H7Z"/></svg>
