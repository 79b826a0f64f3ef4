.slot { position: relative; display: grid; place-items: center }
