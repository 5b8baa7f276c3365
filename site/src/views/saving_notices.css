.saving-notice { margin: 0 0 0.9rem }
