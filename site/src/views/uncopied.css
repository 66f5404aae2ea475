textarea { width: 100%; min-height: 0; resize: none; word-break: break-all; }
