<svg xmlns="http://www.w3.org/2000/svg" viewBox="0 0 32 32"><rect width="32" height="32" rx="7" fill="#0f6e74"/><path d="M6 24h7v-8h7V8h6" fill="none" stroke="#ffe27a" stroke-width="3.5" stroke-linecap="round" stroke-linejoin="round"/></svg>
