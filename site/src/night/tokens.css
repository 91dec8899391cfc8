.tokens { display: inline-flex; flex-wrap: wrap; gap: 2px; vertical-align: middle }

.token {
  --picture-size: calc(var(--token-size, 30px) - 5px);
  display: grid;
  place-content: center;
  width: var(--token-size, 30px);
  height: var(--token-size, 30px);
  border-radius: 50%;
}

.seen { background: #ffe3d6; box-shadow: inset 0 0 0 2px var(--madder) }
