.town-bar { display: flex; flex-wrap: wrap; gap: 0.5rem }
select { width: 11rem }

@media (max-width: 40rem) {
  .town-bar { display: grid; grid-template-columns: repeat(2, minmax(0, 1fr)); width: 100% }
  select { width: 100% }
}
