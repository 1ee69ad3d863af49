.empty { gap: 0.9rem; padding-block: 16vh; }
