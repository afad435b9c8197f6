.summary { display: flex; align-items: end; justify-content: space-between }

div.pair { display: grid; grid-template-columns: repeat(2, minmax(0, 1fr)); gap: 0.3rem }
.pair label { gap: 0.1rem; color: var(--faded); font-size: 0.75rem; font-weight: 400 }
select { width: 100%; background-color: var(--panel); color: var(--paper); font-size: 0.875rem }

details { --label-width: 6.2rem; margin: 0; padding: 0; border: 0; background: none }
summary { padding: 0; color: var(--faded); font-size: 0.8rem; font-weight: 400 }

.middle { --label-width: 5.6rem; display: grid; grid-template-columns: minmax(0, 1fr); gap: 0.3rem; white-space: nowrap }
