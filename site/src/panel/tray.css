.tray { width: 100%; height: auto; padding: 6px; border-radius: 8px; background: #efeadf }
path {
  fill: var(--stone);
  stroke: var(--stone);
  stroke-width: 1.6;
  stroke-linejoin: round;
  transition: fill 200ms, stroke 200ms;
}
.gray { --stone: #a59f93 }
.gray:nth-child(3n) { --stone: #b7b0a2 }
.gray:nth-child(7n) { --stone: #8f8a80 }
.unseen { --stone: #e2dccd }
