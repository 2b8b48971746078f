<svg xmlns="http://www.w3.org/2000/svg" viewBox="0 0 32 32"><path d="M16 2 1 15h4v15h22V15h4z" fill="#2b3560"/><path d="M12 15h8v9h-8z" fill="#ffc857"/></svg>
