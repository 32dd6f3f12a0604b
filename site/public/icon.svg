<svg xmlns="http://www.w3.org/2000/svg" viewBox="0 0 32 32"><path d="M16 6 31 17H28V30H4V17H1Z" fill="#b3272d"/><path d="M16 6 21 17H11ZM16 19 21 30H11Z" fill="#fff3d9"/><path d="M15 7V0L23 2.5 17 5V7Z" fill="#f3c04d"/></svg>
