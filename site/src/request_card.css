.request { display: flex; flex-direction: column; border-top: 4px solid var(--machine); overflow-wrap: anywhere }
.request > hgroup > a { font-weight: 600 }
.request > hgroup h2 { margin-block: 0.2rem; font-size: 1.3rem }
.request > blockquote { margin: 0; padding-inline-start: 0.75rem; border-inline-start: 3px solid var(--border); color: inherit; white-space: pre-wrap }
.request > footer { margin-top: auto }
.request > footer small { margin-inline-end: auto }
