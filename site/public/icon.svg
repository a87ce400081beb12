<svg xmlns="http://www.w3.org/2000/svg" viewBox="0 0 32 32"><circle cx="21" cy="11" r="9" fill="#f5a623"/><path d="M7 14h19l-5 15H1z" fill="#1d4473"/></svg>
