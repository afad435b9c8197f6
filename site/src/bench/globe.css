.globe { grid-area: globe; position: relative }

@media (max-width: 700px) {
  .globe { grid-area: auto; order: 1; margin: 0.6rem }
}
