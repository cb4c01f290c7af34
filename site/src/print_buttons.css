.caution { margin-top: -0.4rem; color: #ffc4a8; }
