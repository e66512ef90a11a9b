<svg xmlns="http://www.w3.org/2000/svg" viewBox="0 0 32 32"><path d="M5 13h22v17H5z" fill="#ffefc2" stroke="#6b4f3a" stroke-width="2"/><path d="M0 14 16 1l16 13z" fill="#c2603f"/><path d="M9 20h14v4h-2v5h-2v-5h-6v5h-2v-5H9z" fill="#23634d"/></svg>
