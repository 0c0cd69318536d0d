<svg xmlns="http://www.w3.org/2000/svg" viewBox="0 0 32 32"><rect width="32" height="32" rx="6" fill="#e0803f"/><path d="M6 27V6h20v20H12V12h8v8h-3" fill="none" stroke="#150f0c" stroke-width="3"/></svg>
