<svg xmlns="http://www.w3.org/2000/svg" viewBox="0 0 32 32"><path d="M9 18 5 31l7-2 4-7 4 7 7 2-4-13z" fill="#b5352c"/><circle cx="16" cy="13" r="12" fill="#e2b64f"/><path d="m12 9 4-3v13m-4 0h8" fill="none" stroke="#33222b" stroke-width="2.5"/></svg>
