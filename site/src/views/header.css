header { display: flex; flex-wrap: wrap; justify-content: space-between; align-items: center; gap: 8px 20px; margin-bottom: 12px }
h1 { margin: 0; font-size: 1.6rem }
hgroup p { margin: 0; color: var(--muted-foreground) }
nav { display: flex; align-items: center; gap: 6px }

.chapter {
  position: relative; display: grid; place-items: center; width: 34px; height: 34px;
  border-radius: 50%; background: var(--panel); color: inherit; font-weight: 600; text-decoration: none;
}
.chapter:hover { background: #463529 }
.chapter[aria-current] { background: var(--primary); color: var(--primary-foreground) }
