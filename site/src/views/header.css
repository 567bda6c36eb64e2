header { display: flex; flex-wrap: wrap; justify-content: space-between; align-items: center; gap: 8px 20px; margin-bottom: 12px }
h1 { margin: 0; font-size: 1.6rem }
hgroup p { margin: 0; color: var(--muted-foreground) }
nav { display: flex; align-items: center; gap: 6px }

.chapter {
  position: relative; display: grid; place-items: center; width: 34px; height: 34px;
  border-radius: 50%; background: var(--panel); color: inherit; font-weight: 600; text-decoration: none;
}
.chapter:hover { background: #463529 }
.chapter[aria-current] { background: var(--primary); color: var(--primary-foreground) }

.award {
  position: absolute; top: -5px; right: -5px; width: 17px; border: 2px solid var(--night); border-radius: 50%;
  box-sizing: content-box; background: var(--match); color: #10302b; font-size: 11px; line-height: 17px; text-align: center;
}
.award.star { background: #ffe08a }

@media (max-width: 560px) {
  h1 { font-size: 1.35rem }
  nav { flex: 1; justify-content: space-between; gap: 0 }
}
