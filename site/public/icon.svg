<svg xmlns="http://www.w3.org/2000/svg" viewBox="0 0 32 32"><rect x="2" y="4" width="28" height="24" rx="4" fill="#7c1f2e"/><path d="M16 4v24M2 16h28" stroke="#efbf4f" stroke-width="5"/><circle cx="16" cy="16" r="6" fill="#fff7e6"/></svg>
