<svg xmlns="http://www.w3.org/2000/svg" viewBox="0 0 32 32"><rect width="32" height="32" rx="7" fill="#4b8fd6"/><path d="M0 12h9v6h8v-9h8v6h7v10a7 7 0 0 1-7 7H7a7 7 0 0 1-7-7z" fill="#eeb04a"/></svg>
